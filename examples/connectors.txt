# Metres of cable from the tester, and a name
0,60 Sikringsboks
2,35 Venstre A-stolpe
4,10 Under førersetet
6,80 Venstre C-stolpe
9,20 Bakluke
