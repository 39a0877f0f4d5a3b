Date,Description,Amount
2026-11-02,Card takings,500.00
2026-11-02,Till cash,101.00
2026-11-04,Till cash,102.00
2026-11-06,Card takings,400.00
2026-11-06,Till cash,103.00
2026-11-07,Card takings,620.00
2026-11-07,Card takings refund,-20.00
