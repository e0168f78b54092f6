taster,order,cup1,cup2,cup3,answer
Amina,AAB,587,758,945,945
Driss,BBA,892,506,605,892
Salma,ABB,331,520,242,520
Omar,BAA,220,255,686,220
Nadia,ABA,700,353,775,775
Karim,BAB,215,137,632,215
Khadija,ABB,257,532,180,257
Youssef,BAA,223,841,986,986
Idris,ABA,926,482,420,926
