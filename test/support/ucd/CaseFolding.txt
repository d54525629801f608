0049; C; 0069;
0049; T; 0131;
03A3; C; 03C3;
