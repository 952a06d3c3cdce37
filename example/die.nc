%
O2041 (BLANKING DIE, D2 STEEL)
(SETUP MACHINE=VF2 TOOLS=T01,T02,T03)
G17 G21 G40 G49 G80 G90
T01 M06 (ROUGH THE OPENING)
T02
G54 G00 X0. Y0. S2400 M03
G43 H01 Z25. M08
G01 Z-6. F180.
G41 D21 X19.8 F420. (SLOWED, CHATTERS AT 500)
G03 I-19.8
G01 G40 X0.
G00 Z25. M09
G53 Z0.
M06 (FINISH)
T03
G00 X0. Y0. S4100 M03
G43 H02 Z25. M08
G01 Z-6. F300.
G41 D22 X20.004 F260.
G03 I-20.004
G01 G40 X0.
G00 Z25. M09
G53 Z0.
M06 (SCREW HOLES)
G00 X35. Y0. S900 M03
G43 H03 Z25. M08
G83 Z-28. R2. Q3. F70.
X-35.
G80 M09
G53 G00 Z0.
M30
%
