0041..005A ; Cased
03A3..03F5 ; Cased
0300..036F ; Case_Ignorable
