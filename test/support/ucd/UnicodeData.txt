0041;LATIN CAPITAL LETTER A;Lu;0;L;;;;;N;;;;0061;
0042;LATIN CAPITAL LETTER B;Lu;0;L;;;;;N;;;;0062;
0044;LATIN CAPITAL LETTER D;Lu;0;L;;;;;N;;;;0064;
0049;LATIN CAPITAL LETTER I;Lu;0;L;;;;;N;;;;0069;
004A;LATIN CAPITAL LETTER J;Lu;0;L;;;;;N;;;;006A;
004B;LATIN CAPITAL LETTER K;Lu;0;L;;;;;N;;;;006B;
004E;LATIN CAPITAL LETTER N;Lu;0;L;;;;;N;;;;006E;
0052;LATIN CAPITAL LETTER R;Lu;0;L;;;;;N;;;;0072;
0053;LATIN CAPITAL LETTER S;Lu;0;L;;;;;N;;;;0073;
0059;LATIN CAPITAL LETTER Y;Lu;0;L;;;;;N;;;;0079;
0061;LATIN SMALL LETTER A;Ll;0;L;;;;;N;;;0041;;0041
0065;LATIN SMALL LETTER E;Ll;0;L;;;;;N;;;0045;;0045
0069;LATIN SMALL LETTER I;Ll;0;L;;;;;N;;;0049;;0049
006A;LATIN SMALL LETTER J;Ll;0;L;;;;;N;;;004A;;004A
006D;LATIN SMALL LETTER M;Ll;0;L;;;;;N;;;004D;;004D
006F;LATIN SMALL LETTER O;Ll;0;L;;;;;N;;;004F;;004F
0072;LATIN SMALL LETTER R;Ll;0;L;;;;;N;;;0052;;0052
0074;LATIN SMALL LETTER T;Ll;0;L;;;;;N;;;0054;;0054
0079;LATIN SMALL LETTER Y;Ll;0;L;;;;;N;;;0059;;0059
0130;LATIN CAPITAL LETTER I WITH DOT ABOVE;Lu;0;L;0049 0307;;;;N;;;;0069;
01C6;LATIN SMALL LETTER DZ WITH CARON;Ll;0;L;<compat> 0064 017E;;;;N;;;01C4;;01C5
0307;COMBINING DOT ABOVE;Mn;230;NSM;;;;;N;;;;;
0394;GREEK CAPITAL LETTER DELTA;Lu;0;L;;;;;N;;;;03B4;
039F;GREEK CAPITAL LETTER OMICRON;Lu;0;L;;;;;N;;;;03BF;
03A3;GREEK CAPITAL LETTER SIGMA;Lu;0;L;;;;;N;;;;03C3;
