// Reads the statement and the books from CSV files.
import csv
import time
import ./money { Amount }

// One row of either list, as it was written there.
pub data Entry { date: time.Date, reference: Text = "", description: Text = "", amount: Amount }

Entry is csv.Csv

pub fn read(text: Str) -> List<Entry> { csv.decode<Entry>(text, ',') }
