Pension projection
Salary growth,3%
Contribution rate,8%
Investment return,5%

Year,Salary,Opening,Contribution,Interest,Closing
2027,42000,0,"=ROUND(B7*$B$3,2)","=ROUND(C7*$B$4,2)",=C7+D7+E7
=A7+1,"=ROUND(B7*(1+$B$2),2)",=F7,"=ROUND(B8*$B$3,2)","=ROUND(C8*$B$4,2)",=C8+D8+E8
=A8+1,"=ROUND(B8*(1+$B$2),2)",=F8,"=ROUND(B9*$B$3,2)","=ROUND(C9*$B$4,2)",=C9+D9+E9
=A9+1,"=ROUND(B9*(1+$B$2),2)",=F9,"=ROUND(B10*$B$3,2)","=ROUND(C10*$B$4,2)",=C10+D10+E10
=A10+1,"=ROUND(B10*(1+$B$2),2)",=F10,"=ROUND(B11*$B$3,2)","=ROUND(C11*$B$4,2)",=C11+D11+E11
=A11+1,"=ROUND(B11*(1+$B$2),2)",=F11,"=ROUND(B12*$B$3,2)","=ROUND(C12*$B$4,2)",=C12+D12+E12
=A12+1,"=ROUND(B12*(1+$B$2),2)",=F12,"=ROUND(B13*$B$3,2)","=ROUND(C13*$B$4,2)",=C13+D13+E13
=A13+1,"=ROUND(B13*(1+$B$2),2)",=F13,"=ROUND(B14*$B$3,2)","=ROUND(C14*$B$4,2)",=C14+D14+E14
=A14+1,"=ROUND(B14*(1+$B$2),2)",=F14,"=ROUND(B15*$B$3,2)","=ROUND(C15*$B$4,2)",=C15+D15+E15
=A15+1,"=ROUND(B15*(1+$B$2),2)",=F15,"=ROUND(B16*$B$3,2)","=ROUND(C16*$B$4,2)",=C16+D16+E16
=A16+1,"=ROUND(B16*(1+$B$2),2)",=F16,"=ROUND(B17*$B$3,2)","=ROUND(C17*$B$4,2)",=C17+D17+E17
=A17+1,"=ROUND(B17*(1+$B$2),2)",=F17,"=ROUND(B18*$B$3,2)","=ROUND(C18*$B$4,2)",=C18+D18+E18
=A18+1,61000,=F18,"=ROUND(B19*$B$3,2)","=ROUND(C19*$B$4,2)",=C19+D19+E19
=A19+1,"=ROUND(B19*(1+$B$2),2)",=F19,"=ROUND(B20*$B$3,2)","=ROUND(C20*$B$4,2)",=C20+D20+E20
=A20+1,"=ROUND(B20*(1+$B$2),2)",=F20,"=ROUND(B21*$B$3,2)","=ROUND(C21*$B$4,2)",=C21+D21+E21
=A21+1,"=ROUND(B21*(1+$B$2),2)",=F21,"=ROUND(B22*$B$3,2)","=ROUND(C22*$B$4,2)",=C22+D22+E22
=A22+1,"=ROUND(B22*(1+$B$2),2)",=F22,"=ROUND(B23*$B$3,2)","=ROUND(C23*$B$4,2)",=C23+D23+E23
=A23+1,"=ROUND(B23*(1+$B$2),2)",=F23,"=ROUND(B24*$B$3,2)","=ROUND(C24*$B$4,2)",=C24+D24+E24
=A24+1,"=ROUND(B24*(1+$B$2),2)",=F24,"=ROUND(B25*$B$4,2)","=ROUND(C25*$B$4,2)",=C25+D25+E25
=A25+1,"=ROUND(B25*(1+$B$2),2)",=F25,"=ROUND(B26*$B$3,2)","=ROUND(C26*$B$4,2)",=C26+D26+E26
=A26+1,"=ROUND(B26*(1+$B$2),2)",=F26,"=ROUND(B27*$B$3,2)","=ROUND(C27*$B$4,2)",=C27+D27+E27
=A27+1,"=ROUND(B27*(1+$B$2),2)",=F27,"=ROUND(B28*$B$3,2)","=ROUND(C28*$B$4,2)",=C28+D28+E28
=A28+1,"=ROUND(B28*(1+$B$2),2)",=F28,"=ROUND(B29*$B$3,2)","=ROUND(C29*$B$4,2)",=C29+D29+E29
=A29+1,"=ROUND(B29*(1+$B$2),2)",=F29,"=ROUND(B30*$B$3,2)","=ROUND(C30*$B$4,2)",=C30+D30+E30
=A30+1,"=ROUND(B30*(1+$B$2),2)",=F30,"=ROUND(B31*$B$3,2)","=ROUND(C31*$B$4,2)",=C31+D31+E31
=A31+1,"=ROUND(B31*(1+$B$2),2)",=F31,"=ROUND(B32*$B$3,2)","=ROUND(C32*$B$4,2)",=C32+D32+E32
=A32+1,"=ROUND(B32*(1+$B$2),2)",=F32,"=ROUND(B33*$B$3,2)","=ROUND(C33*$B$4,2)",=C33+D33+E33-15000
=A33+1,"=ROUND(B33*(1+$B$2),2)",=F33,"=ROUND(B34*$B$3,2)","=ROUND(C34*$B$4,2)",=C34+D34+E34
=A34+1,"=ROUND(B34*(1+$B$2),2)",=F34,"=ROUND(B35*$B$3,2)","=ROUND(C35*$B$4,2)",=C35+D35+E35
=A35+1,"=ROUND(B35*(1+$B$2),2)",=F35,"=ROUND(B36*$B$3,2)","=ROUND(C36*$B$4,2)",=C36+D36+E36
=A36+1,"=ROUND(B36*(1+$B$2),2)",=F36,"=ROUND(B37*$B$3,2)","=ROUND(C37*$B$4,2)",=C37+D37+E37
=A37+1,"=ROUND(B37*(1+$B$2),2)",=F37,"=ROUND(B38*$B$3,2)","=ROUND(C38*$B$4,2)",=C38+D38+E38
=A38+1,"=ROUND(B38*(1+$B$2),2)",=F38,"=ROUND(B39*$B$3,2)","=ROUND(C39*$B$4,2)",=C39+D39+E39
=A39+1,"=ROUND(B39*(1+$B$2),2)",=F39,"=ROUND(B40*$B$3,2)","=ROUND(C40*$B$4,2)",=C40+D40+E40
=A40+1,"=ROUND(B40*(1+$B$2),2)",=F40,"=ROUND(B41*$B$3,2)","=ROUND(C41*$B$4,2)",=C41+D41+E41
=A41+1,"=ROUND(B41*(1+$B$2),2)",=F41,"=ROUND(B42*$B$3,2)","=ROUND(C42*$B$4,2)",=C42+D42+E42
=A42+1,"=ROUND(B42*(1+$B$2),2)",=F42,"=ROUND(B43*$B$3,2)","=ROUND(C43*$B$4,2)",=C43+D43+E43
=A43+1,"=ROUND(B43*(1+$B$2),2)",=F43,"=ROUND(B44*$B$3,2)","=ROUND(C44*$B$4,2)",=C44+D44+E44
=A44+1,"=ROUND(B44*(1+$B$2),2)",=F44,"=ROUND(B45*$B$3,2)","=ROUND(C45*$B$4,2)",=C45+D45+E45
=A45+1,"=ROUND(B45*(1+$B$2),2)",=F45,"=ROUND(B46*$B$3,2)","=ROUND(C46*$B$4,2)",=C46+D46+E46

Total paid in,=SUM(D7:D46)
Yearly pension,"=ROUND(F46/20,2)"
