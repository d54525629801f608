0041..005A ; Cased
0061..007A ; Cased
01C4..0293 ; Cased
038E..03A1 ; Cased
03A3..03F5 ; Cased
FB00..FB06 ; Cased
0300..036F ; Case_Ignorable
