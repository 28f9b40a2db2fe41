bike,load_kg,segment,speed_kmh,rate_hz,readings_mg
tulp,25,Rozengracht,14.6,20,1080 1112 1105 1052 978 1024 974 999 967 1015 1084 1054 1023 957 1022 1131 1118 960 794 1157 1179 1054 987 1051 1060 1055 1024 945 882 934 917 1086 1031 1013 1039 1138 926 1036 911 947 948 1160 978 933 897 948 1108 892 937 1258 1073 1067 1002 946 973 1002 921 860 827 914 943 1134 897 930 826 1049 1101 963 983 971 959 870 1176 992 980 1091 990 982 944 1014 1024 1022 1006 950 1001 1094 1027 972 886 1038 1130 883 1050 942 923 1045 1178 842 1034 1048
tulp,25,Rozengracht,14.5,20,1011 1108 938 961 1098 1003 917 1089 1138 958 870 987 986 972 1133 903 1119 880 926 1060 1107 1081 1033 1013 1014 1054 983 1026 1054 1000 1072 1053 1190 1031 960 965 999 1087 968 1036 1173 758 894 1023 1038 1023 959 1062 1027 951 1229 1034 948 991 979 994 743 954 1095 890 994 1090 1081 1141 839 967 968 1059 1103 747 1103 863 1064 859 1017 1113 986 1018 1075 1013 992 1145 1099 972 1259 892 1086 975 1012 1067 1021 1060 856 858 1058 909 903 861 1120 1070
tulp,25,Rozengracht,15.8,20,1033 839 939 1009 1022 914 1083 750 921 1061 1150 948 1025 1045 1124 1174 1019 948 1128 755 950 924 950 984 1261 1023 929 903 1096 957 1128 867 1018 1073 981 1070 935 961 954 1025 1078 951 874 1034 1085 942 1101 943 882 976 1105 1012 1004 1008 1018 942 844 1026 918 970 875 986 1010 954 931 972 971 1167 874 994 1014 783 873 1047 882 996 962 899 890 977 1143 945 1168 835 992 1126 1177 934 1033 1038 964 1014 1002 1038 916 849 1046 966 969 858
tulp,25,Rozengracht,0,20,1000 1002 4800 -2100 1900 700 1001 999
tulp,25,Marnixstraat,15.3,20,1141 872 1034 1176 933 1050 1137 991 1041 1066 934 994 1021 1060 997 986 926 974 1065 1007 938 939 1194 1083 1046 811 1045 1035 1122 1031 995 1038 859 1075 1024 949 1096 1132 898 952 1021 1013 971 929 1154 1075 913 902 1124 1072 1132 1059 937 1019 843 946 996 1038 947 991 1033 1027 1046 1015 976 1057 1004 940 954 1000 992 1011 1000 1013 990 908 1031 1077 1032 986 1032 930 862 1004 932 1054 921 809 924 1115 972 900 944 1038 1036 1013 1108 1051 998 1043
tulp,25,Marnixstraat,15.2,20,1080 877 972 948 1003 1060 959 1011 947 1019 1189 954 948 984 1061 987 998 1003 939 1056 951 999 993 1000 997 1031 983 1012 1061 1009 1010 1096 881 978 937 904 1052 950 904 1186 1069 1094 987 983 1078 869 918 915 1015 963 915 987 1067 887 1044 915 1086 931 982 951 1038 1008 978 1026 1048 920 929 927 965 924 1130 1003 999 914 896 977 1108 1048 1000 1029 989 1117 1033 1114 1084 987 939 1056 950 887 923 930 1036 1019 997 1119 969 1088 1026 1002
tulp,25,Marnixstraat,15.5,20,947 901 973 946 919 992 964 1008 1038 970 1170 976 1081 1009 1082 826 945 1018 1044 1171 1024 1094 1056 1069 1037 989 1037 921 1086 926 1018 1155 984 1001 1085 1002 941 1019 1043 1052 943 1128 1122 1001 1020 969 1104 948 1049 965 949 1053 1098 999 950 1059 996 1023 1111 1083 962 1167 1000 1058 953 997 872 1131 1100 911 890 881 1086 966 996 977 991 920 1002 895 995 1023 1034 983 934 1012 965 1115 1056 992 966 949 931 974 1022 1038 1042 1154 948 1001
tulp,25,Westerstraat,15.8,20,1188 996 1072 1087 1133 1085 1107 1069 988 1224 1218 813 848 1093 834 975 968 1052 922 1445 1143 1145 764 750 1029 1134 1002 1174 597 1143 1203 715 1044 1006 908 645 774 1038 1172 1000 1289 857 1284 636 1001 1083 1118 1173 830 626 956 755 1018 810 954 984 1025 877 1218 880 970 1085 997 1245 973 920 1190 1090 852 915 1039 1231 1146 1010 578 1107 780 718 875 1019 1008 1438 958 858 1201 1028 918 840 988 1256 1110 944 1153 1033 771 1125 1099 1292 986 796
tulp,25,Westerstraat,14.4,20,1140 973 1051 892 1050 1274 887 1389 894 1003 1029 1169 796 654 1100 1131 1103 1433 1034 1042 1153 1061 1274 796 938 433 1134 939 1152 1355 999 958 918 862 896 1105 1006 1011 971 1151 1081 977 1109 975 810 1240 1077 842 1178 1057 742 1265 1055 1147 1033 975 745 1160 1005 953 1058 1013 1111 939 994 648 930 1111 1220 940 980 1261 946 1121 1276 1007 1202 883 1034 987 1019 1186 1393 890 905 1082 826 1082 1094 954 1087 745 1125 746 885 908 934 1141 1013 935
tulp,25,Westerstraat,14.4,20,1002 876 1040 1017 862 953 1339 958 1129 990 1064 1037 741 1002 886 1039 801 1114 875 757 1139 801 1228 1218 942 1205 812 1193 1039 1118 1003 1095 1162 856 924 1147 1196 991 1035 1297 712 585 1149 1112 1133 714 1041 976 978 1080 1164 1411 671 810 771 1237 879 1040 1069 609 1174 1137 916 921 938 1067 1036 1121 806 860 1007 1024 884 1219 1056 1131 1085 1281 943 982 1133 1098 777 927 1083 1053 943 841 971 1138 1136 959 859 937 715 1165 1157 997 1087 1251
