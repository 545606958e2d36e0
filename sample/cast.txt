# NAME (she or he): other names, nicknames and titles
Ada (she): Adaeze, Dr. Okafor
Chief Okafor (he): Papa, Chief, her father, the old man
Tunde (he): Babatunde, the driver
Mama Nkechi (she): the trader
