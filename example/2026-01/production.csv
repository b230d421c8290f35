date,model,units
2026-01-12,Sedan,450
2026-01-26,Sedan,550
