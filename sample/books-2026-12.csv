Date,Reference,Description,Amount
2026-12-01,RENT,December rent,-950.00
2026-12-20,,Card takings,2315.80
2026-12-31,R306,Till takings,402.15
