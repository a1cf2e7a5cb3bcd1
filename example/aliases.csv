employee,name
103,Lucie Roy-Tran
