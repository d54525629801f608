00DF; 00DF; 0053 0073; 0053 0053;
FB01; FB01; 0046 0069; 0046 0049;
03A3; 03C2; 03A3; 03A3; Final_Sigma;
0307; 0307; ; ; lt After_Soft_Dotted;
0130; 0069; 0130; 0130; tr;
0049; 0131; 0049; 0049; tr Not_Before_Dot;
0069; 0069; 0130; 0130; tr;
