date,model,units
2026-02-09,Sedan,500
2026-02-23,Sedan,500
