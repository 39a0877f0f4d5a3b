Date,Description,Amount
2026-11-04,CARD SETTLEMENT 4471,491.25
2026-11-09,CARD SETTLEMENT 4472,982.50
2026-11-09,COUNTER DEPOSIT,306.00
