0041..005A ; Cased
0061..007A ; Cased
03A3..03F5 ; Cased
0300..036F ; Case_Ignorable
