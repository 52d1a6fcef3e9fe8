// The record of who bought each pen.

import ./terms { Purchase }

pub type Ledger { pub readonly purchases: List<Purchase> = [] }

pub fn Ledger.new() -> Ledger { Ledger {} }

pub fn Ledger.has_sold(self, pen: Int) -> Bool { @purchases.any(purchase => purchase.pen == pen) }

pub fn Ledger.record(edit self, purchase: Purchase) { @purchases.push(purchase) }
