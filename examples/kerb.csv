bike,load_kg,segment,speed_kmh,rate_hz,readings_mg
tulp,25,Rozengracht,14.6,20,1071 1099 1093 1046 981 1022 977 999 971 1013 1074 1048 1020 962 1020 1116 1104 964 817 1139 1159 1048 988 1045 1053 1049 1021 952 896 941 927 1076 1027 1011 1035 1122 935 1032 921 953 954 1142 980 940 909 954 1096 904 945 1228 1064 1059 1002 952 976 1002 930 876 847 924 950 1119 908 938 846 1044 1089 968 985 975 964 885 1156 993 982 1081 991 984 951 1012 1022 1020 1005 956 1001 1084 1024 975 899 1033 1115 896 1044 949 932 1040 1158 860 1030 1042
tulp,25,Rozengracht,14.5,20,1010 1096 945 965 1087 1002 926 1079 1122 963 885 989 988 975 1117 914 1105 894 934 1053 1094 1072 1029 1012 1013 1048 985 1023 1048 1000 1064 1047 1168 1027 964 969 999 1077 972 1032 1154 786 906 1020 1033 1020 964 1055 1024 956 1203 1030 954 992 981 995 772 959 1084 902 994 1080 1072 1125 858 970 972 1052 1091 776 1091 879 1057 875 1015 1100 988 1016 1067 1012 993 1128 1088 975 1229 904 1076 978 1011 1059 1019 1053 872 874 1051 920 914 877 1106 1062
tulp,25,Rozengracht,15.8,20,1029 858 946 1008 1019 924 1073 779 930 1054 1132 954 1022 1040 1110 1154 1017 954 1113 783 955 932 956 986 1231 1021 937 914 1085 962 1113 882 1016 1064 983 1062 942 965 960 1023 1069 956 889 1030 1075 948 1090 949 896 979 1093 1011 1003 1007 1016 949 862 1023 927 973 890 987 1009 960 939 976 975 1148 888 995 1012 808 887 1042 896 996 966 910 903 979 1126 951 1149 854 993 1112 1157 942 1029 1034 968 1012 1002 1034 926 866 1040 970 973 875
tulp,25,Marnixstraat,14.3,20,1199 820 1048 1248 905 1071 1193 988 1058 1093 907 991 1030 1085 996 980 896 963 1091 1010 913 914 1273 1117 1065 734 1064 1049 1173 1044 993 1054 801 1106 1033 928 1136 1185 856 932 1030 1019 959 900 1217 1106 878 862 1175 1101 1187 1083 911 1027 779 923 994 1054 925 987 1047 1039 1065 1021 967 1081 1005 915 936 1000 989 1016 1000 1018 986 871 1043 1108 1045 981 1046 901 806 1006 905 1076 889 731 893 1162 961 860 922 1053 1051 1018 1152 1072 998 1061
tulp,25,Marnixstraat,14.2,20,1112 826 960 927 1004 1085 942 1015 925 1027 1266 935 927 978 1086 981 997 1004 915 1078 932 999 990 1000 996 1044 976 1018 1086 1012 1015 1135 833 969 911 864 1074 930 864 1262 1097 1132 981 976 1110 815 884 881 1021 948 880 982 1094 841 1062 880 1121 903 974 931 1054 1011 969 1037 1067 888 900 897 950 893 1183 1004 999 879 854 967 1153 1067 999 1040 984 1164 1047 1161 1118 982 914 1078 929 841 891 902 1051 1027 996 1168 956 1125 1036 1003
tulp,25,Marnixstraat,14.5,20,925 860 961 924 885 988 949 1011 1054 957 1240 967 1114 1013 1115 755 922 1026 1062 1241 1033 1132 1079 1098 1053 984 1053 889 1122 895 1026 1219 977 1002 1120 1003 917 1027 1060 1073 920 1181 1172 1002 1028 956 1146 927 1070 950 928 1074 1138 999 930 1084 995 1032 1157 1117 946 1236 1000 1081 933 995 819 1184 1141 875 845 833 1121 953 994 968 987 888 1002 852 993 1032 1048 976 907 1016 950 1162 1079 988 951 927 903 964 1030 1053 1059 1217 927 1001
tulp,25,Rozengracht,15.8,20,1095 998 1036 1044 1067 1043 1054 1035 994 1113 1110 906 923 1047 916 987 984 1027 961 1225 1073 1073 881 874 1015 1068 1001 1088 796 1072 1103 856 1022 1003 953 820 886 1019 1087 1000 1146 928 1144 816 1000 1042 1060 1087 914 811 978 876 1009 904 977 992 1013 938 1110 939 985 1043 999 1124 986 960 1096 1045 925 957 1020 1117 1074 1005 786 1054 889 857 937 1010 1004 1222 979 928 1102 1014 958 919 994 1129 1056 972 1077 1017 884 1063 1050 1148 993 897
tulp,25,Rozengracht,14.4,20,1071 986 1026 945 1025 1139 943 1197 946 1001 1014 1085 897 825 1050 1066 1052 1219 1017 1021 1077 1031 1139 897 969 713 1068 969 1077 1179 1000 979 958 930 948 1053 1003 1006 986 1076 1041 4350 -1420 2260 410 1121 1039 920 1090 1029 870 1134 1028 1074 1016 988 871 1081 1003 976 1029 1007 1056 969 997 822 965 1056 1111 970 990 1132 973 1061 1140 1003 1102 941 1017 994 1010 1094 1199 945 952 1041 912 1041 1048 977 1044 871 1063 871 942 954 967 1072 1007 967
tulp,25,Rozengracht,14.4,20,1001 937 1020 1009 930 976 1171 979 1065 995 1032 1019 869 1001 943 1020 900 1058 937 877 1070 899 1116 1110 971 1104 905 1098 1020 1060 1001 1048 1082 927 961 1074 1099 995 1018 1150 854 790 1076 1057 1067 855 1021 988 989 1040 1083 1208 834 904 884 1120 939 1020 1035 802 1088 1069 957 960 969 1034 1018 1061 902 929 1004 1012 941 1111 1029 1066 1043 1142 971 991 1067 1050 887 963 1042 1027 971 919 985 1070 1069 979 928 968 856 1083 1079 998 1044 1127
tulp,25,Marnixstraat,14.4,20,1221 1008 831 1088 823 1118 941 1015 1130 1012 857 826 1122 1076 916 1088 1051 1067 768 969 1093 1075 1091 747 1017 1051 1263 902 966 1004 1091 954 1118 919 1027 946 1016 929 836 1112 1031 943 1021 1102 899 989 1055 1054 966 783 1128 1034 1001 971 1027 956 895 924 939 937 881 1065 865 1068 896 1036 1141 1021 925 1005 1015 822 937 1017 952 1008 1076 1079 1093 1061 970 998 972 968 982 823 966 998 900 998 1053 983 1214 732 979 812 1101 1273 743 1013
tulp,25,Marnixstraat,15.8,20,1097 1164 1036 983 893 1146 1124 1193 969 1196 1079 1100 1065 964 990 1128 988 1027 1026 1058 1150 937 1052 960 1012 948 850 971 861 1169 866 952 1037 966 1152 993 848 1119 970 1327 910 952 1011 884 1079 1159 1190 1060 996 1154 1142 986 952 920 1028 1000 1088 1120 882 1053 1045 965 1022 1155 1008 1001 969 1040 952 1060 876 928 1043 1145 943 1009 1074 969 1029 1039 859 833 1022 893 999 1016 915 891 909 1125 762 1088 992 919 1027 982 892 978 1003 1037
tulp,25,Marnixstraat,15.6,20,1135 1011 1055 978 1046 1139 847 993 1026 939 967 1084 1214 1067 1035 834 1206 1008 996 880 994 883 1008 1050 1003 1030 909 1153 930 805 980 918 892 962 1031 873 985 1153 1073 984 1014 987 995 1078 990 743 998 905 1070 935 1016 1233 888 880 849 744 799 1039 932 800 841 1066 917 961 1035 1145 1208 1111 1015 1020 1193 1153 967 1049 1031 1006 946 858 943 835 1131 1057 871 1149 1095 796 1197 1087 1221 868 1057 1045 1022 1018 1113 840 867 851 940 935
tulp,25,Rozengracht,14.2,20,1114 1080 1020 1070 985 1008 997 1067 983 923 908 1192 839 996 985 986 924 1046 1011 924 971 901 1034 1161 1129 1083 1002 1004 1042 1134 1008 999 904 1006 1015 949 924 1003 1032 944 1063 977 1028 1125 960 1000 978 974 1030 876 1027 887 948 1066 863 1107 1148 1089 1055 1009 985 1177 919 999 1045 960 901 1025 1004 862 954 939 978 1043 1067 898 997 950 868 1053 962 980 833 1041 1004 1054 959 1122 1027 960 1035 1052 953 1089 1039 1062 1084 1209 995 962
tulp,25,Rozengracht,15.9,20,1069 1051 1155 984 990 907 1041 1118 1047 1037 982 1015 875 1092 964 903 934 928 1075 1093 881 1081 1078 949 870 935 945 1030 969 823 1020 866 1079 894 939 925 953 1114 1075 1053 1028 865 954 952 914 1045 935 938 909 820 1052 1116 1015 915 763 1015 1106 1026 1081 1129 1099 961 1092 1068 865 965 875 990 1051 907 820 1114 1033 1129 884 1093 1181 1176 982 1024 987 1087 1091 1008 881 1065 959 1055 1023 1142 1100 961 1031 1154 953 1038 1104 1110 1045 884
tulp,25,Rozengracht,14.9,20,944 977 1077 982 899 880 1038 913 971 1103 1113 1114 899 1131 991 1082 998 1089 1002 1006 988 932 1002 1072 911 1011 919 906 874 1148 1018 977 1087 837 1010 954 1059 895 1013 1001 1118 963 1000 1039 1039 1048 1013 923 1105 1150 1013 950 1090 927 1025 877 1117 908 1030 952 963 902 995 909 1080 928 994 1062 1063 1076 1089 1034 1061 1078 894 1001 1006 993 1051 920 884 952 1044 931 812 1105 1107 1055 987 985 901 918 1069 968 1101 988 820 1017 1132 1028
