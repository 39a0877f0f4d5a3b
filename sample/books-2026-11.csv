Date,Reference,Description,Amount
2026-11-01,RENT,November rent,-950.00
2026-11-02,R301,Till takings,188.25
2026-11-02,1041,Window cleaner,-86.40
2026-11-03,R302,Till takings,129.50
2026-11-03,R303,Book club order,95.00
2026-11-08,R304,Gift voucher for Ann Reyes,45.00
2026-11-08,R305,Gift voucher for Bo Lind,45.00
2026-11-10,,Electricity,-136.20
2026-11-10,INV-207,Oak School textbooks,1280.00
2026-11-13,S12,Till takings,301.70
2026-11-14,S12,Till takings,228.40
2026-11-17,,Wrapping paper,38.99
2026-11-17,1042,Harbour Books wholesale,-612.00
2026-11-19,1042,Harbour Books wholesale,-612.00
2026-11-24,,Card takings,874.60
2026-11-28,1043,Sign painter,-240.00
