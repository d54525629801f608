0041; C; 0061;
0045; C; 0065;
0049; C; 0069;
0049; T; 0131;
0052; C; 0072;
0053; C; 0073;
0054; C; 0074;
00DF; F; 0073 0073;
03A3; C; 03C3;
