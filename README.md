# titletrim
Removes the wording that sibling labels share and lifts it into headings.
