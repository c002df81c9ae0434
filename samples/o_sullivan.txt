Name                 | Place          | Born       | Source               | Died | Source               | Parents
Tadhg Ó Súilleabháin | Allihies       | 1820..1826 | Mine wage book       | 1871 | Inquest report       |
Siobhán Ní Urdail    | Allihies       |            |                      |      |                      |
Dónal Ó Súilleabháin | Eyeries        | 1852       | Baptismal register   | 1930 | Civil death register | Tadhg Ó Súilleabháin, Siobhán Ní Urdail
Julia Sullivan       | Michigan       | 1855..1858 | US census, 1880      |      |                      | Tadhg Ó Súilleabháin, Siobhán Ní Urdail
Máire Ní Shé         | Eyeries        |            |                      | 1938 | Civil death register |
Con O'Sullivan       | Castletownbere | 1889       | Civil birth register | 1966 | Headstone            | Dónal Ó Súilleabháin, Máire Ní Shé
Abbie O'Sullivan     | Eyeries        | 1893..1894 | Census of 1901       |      |                      | Dónal Ó Súilleabháin, Máire Ní Shé
Hannah Lynch         | Bere Island    |            |                      |      |                      |
Finbarr O'Sullivan   | Cork           | 1924       | Civil birth register |      |                      | Con O'Sullivan
Eileen O'Sullivan    | Bantry         | 1934       | Interview            |      |                      | Con O'Sullivan, Hannah Lynch
