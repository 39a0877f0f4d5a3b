Date,Description,Money out,Money in
2026-12-01,STANDING ORDER HIGH ST ESTATES,950.00,
2026-12-02,TRANSFER B LIND R305,,45.00
2026-12-04,CHEQUE 001043,240.00,
2026-12-21,CARD TAKINGS,,"2,315.80"
