0 HEAD
1 GEDC
2 VERS 5.5.1
2 FORM LINEAGE-LINKED
1 CHAR UTF-8
0 @I1@ INDI
1 NAME Pat /Tuohy/
1 BIRT
2 DATE ABT 1836
2 PLAC Kilbarron
2 SOUR @S1@
3 PAGE house 4
1 DEAT
2 DATE 3 MAR 1899
1 FAMS @F1@
0 @I2@ INDI
1 NAME Ellen /Hehir/
1 FAMS @F1@
0 @I3@ INDI
1 NAME John /Tuohy/
1 CHR
2 DATE 12 MAY 1868
1 FAMC @F1@
0 @F1@ FAM
1 HUSB @I1@
1 WIFE @I2@
1 CHIL @I3@
1 MARR
2 DATE 1866
0 @S1@ SOUR
1 TITL Census of 1901
0 TRLR
