0069..006A ; Soft_Dotted
