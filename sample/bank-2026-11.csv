Date,Description,Money out,Money in
2026-11-02,STANDING ORDER HIGH ST ESTATES,950.00,
2026-11-04,COUNTER DEPOSIT,,412.75
2026-11-06,CHEQUE 001041,86.40,
2026-11-09,TRANSFER RECEIVED,,45.00
2026-11-11,DIRECT DEBIT CITY POWER,163.20,
2026-11-12,TRANSFER OAK SCHOOL INV-207,,"1,280.00"
2026-11-16,PAYING-IN SLIP S12,,530.10
2026-11-18,CARD PAYMENT PAPER CO,38.99,
2026-11-23,CHEQUE 001042,612.00,
2026-11-25,CARD TAKINGS,,874.60
2026-11-30,ACCOUNT FEE,12.50,
