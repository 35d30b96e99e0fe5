upstream,downstream
C40,B6
C40,B10
C40,B16
C40,B20
C50,B6
C50,B10
C50,B16
C50,B20
C63,B6
C63,B10
C63,B16
C63,B20
C63,B32
C63,C40
M100,B6
M100,B10
M100,B16
M100,B20
M100,B32
M100,C40
M100,C50
M100,C63
M125,B6
M125,B10
M125,B16
M125,B20
M125,B32
M125,C40
M125,C50
M125,C63
