bike,load_kg,segment,speed_kmh,rate_hz,readings_mg
molen,10,Westerstraat,20.4,20,1659 1024 497 1261 473 1352 823 1044 1386 1036 574 481 1362 1227 750 1263 1152 1198 308 908 1276 1225 1270 248 1052 1151 1781 708 899 1011 1271 864 1351 759 1082 839 1048 789 511 1335 1093 829 1062 1303 701 966 1165 1161 897 355 1380 1100 1004 915 1081 870 686 774 817 813 645 1195 599 1202 689 1108 1421 1062 776 1015 1045 469 814 1050 856 1024 1225 1235 1277 1180 912 994 917 904 945 472 898 993 702 993 1158 950 1636 202 937 441 1300 1812 234 1039
molen,10,Westerstraat,21.8,20,1284 1480 1106 951 685 1428 1366 1566 909 1575 1232 1293 1189 896 970 1375 964 1079 1078 1171 1440 814 1152 882 1034 847 558 914 591 1496 608 858 1110 900 1446 980 555 1349 911 1962 736 860 1031 659 1232 1468 1559 1175 990 1452 1418 958 859 765 1083 1001 1259 1353 654 1157 1133 897 1066 1456 1023 1003 908 1119 859 1176 635 788 1126 1424 832 1027 1218 908 1084 1115 586 511 1064 686 996 1048 751 679 731 1368 302 1258 975 762 1078 946 683 936 1008 1109
molen,10,Westerstraat,21.6,20,1397 1031 1163 937 1134 1410 549 980 1076 820 903 1248 1631 1198 1103 511 1607 1024 989 648 982 655 1022 1147 1010 1088 732 1450 794 427 941 759 682 888 1092 628 957 1449 1215 952 1040 962 985 1231 971 243 993 720 1205 808 1047 1686 670 646 555 246 408 1115 799 412 533 1194 756 884 1104 1427 1611 1325 1045 1058 1568 1450 902 1144 1090 1016 842 582 832 514 1385 1169 620 1440 1281 399 1580 1255 1650 612 1167 1133 1064 1054 1332 529 609 561 824 809
molen,10,Egelantiersgracht,16.2,20,1589 1416 1105 1361 922 1041 985 1349 912 599 524 1998 163 980 921 927 608 1239 1057 609 850 489 1178 1835 1668 1429 1010 1019 1216 1694 1040 994 502 1029 1079 738 604 1013 1164 710 1329 879 1146 1648 793 1002 885 867 1156 356 1139 413 733 1342 289 1554 1769 1463 1288 1046 924 1919 581 997 1233 792 488 1128 1020 283 759 684 885 1221 1349 474 987 739 315 1277 804 894 133 1211 2929 1279 788 1633 1138 793 1180 1269 759 1462 1203 1324 1434 2082 974 803
molen,10,Egelantiersgracht,16.2,20,80 1819 1194 331 740 1113 868 845 1115 1409 1423 1092 1168 363 394 998 769 1054 653 735 947 65 493 1238 997 552 1092 1680 1539 494 741 202 737 445 644 1106 865 860 345 1362 861 412 1000 1450 426 1166 459 1347 1247 884 580 386 619 1320 1118 981 755 932 1202 2 804 976 523 758 895 497 484 382 563 940 1279 2929 828 608 1017 782 1400 961 1322 1120 943 1041 609 1219 872 622 971 1304 946 -15 703 949 1136 595 1053 1219 1130 230 679 640
molen,10,Egelantiersgracht,17.4,20,1099 770 578 277 1129 560 1750 982 544 376 237 1149 2999 1688 515 -171 780 541 1272 252 594 1504 781 1463 866 869 1204 846 856 1414 1493 1293 520 1947 599 922 435 678 1043 1166 838 1586 232 587 1192 1448 1066 703 551 1316 476 569 1191 972 1457 675 756 718 693 1011 1748 1403 895 805 1341 1314 1234 555 521 820 1572 614 1006 1266 414 576 1209 1330 826 509 856 1476 -767 1889 874 749 590 1493 1135 1018 861 -644 1071 816 256 1074 1189 1243 800 1117
molen,10,Prinsengracht,19.7,20,697 1339 321 890 1105 1416 550 1239 1155 704 1191 640 681 992 -89 956 599 413 830 1306 838 1508 535 474 1622 1160 1379 668 1323 1104 1260 1010 1484 740 613 407 1466 704 582 623 821 490 883 748 779 615 1015 815 1046 1100 1136 122 785 681 1311 367 713 882 865 1398 822 1387 412 273 1489 1175 1196 1049 1194 512 1380 787 1395 1035 208 484 1452 945 841 1097 829 782 1041 1058 1608 1018 1754 1723 1689 1426 1052 1055 943 2805 973 743 1658 1214 821 232
molen,10,Prinsengracht,19.5,20,864 1491 406 1007 1680 437 1096 1033 1768 1307 785 490 735 1222 188 409 1278 529 606 1890 937 555 1521 1899 1735 1663 1369 1616 315 1100 696 1093 1011 640 896 1547 581 417 348 527 989 930 1439 1614 59 2796 1010 1395 512 1481 1043 1435 868 674 974 1232 1595 676 1068 678 1532 1649 1225 990 1704 890 340 795 506 1000 555 886 483 1475 803 -116 950 1128 504 1382 1474 762 1393 1023 521 875 912 1113 612 1289 955 1754 795 1428 1082 1263 1605 1396 870 1508
molen,10,Prinsengracht,18.8,20,779 976 2289 1371 870 1132 537 489 1294 1439 734 1392 1102 1013 1784 953 495 1044 2763 1679 153 1425 1078 280 1292 932 1255 1062 1069 1149 1475 1158 1298 685 1813 720 1487 1208 842 1119 1292 924 485 779 1562 842 665 1266 1547 1859 1277 986 1292 1072 494 1678 1616 579 1659 1201 858 453 1132 988 1403 1519 1547 781 842 1500 1009 815 865 1270 1319 1316 1142 1252 1367 1462 1621 1049 1036 1100 1249 879 1720 683 1165 862 833 1058 1679 674 702 690 610 1616 454 1078
