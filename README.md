# notecount

Turns a banknote counter's saved serial exchange into deposit totals for each till bag.
