# Month End Reconciliation

A full-screen terminal program for explaining why a shop's books and its bank statement disagree.
