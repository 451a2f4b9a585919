1041 CAR 2
1042 TRUCK 3
1043 CAR 3
