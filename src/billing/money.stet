// An exact amount, to the cent, in the one currency that all the contracts use.
pub type Money = Decimal(2) where it >= 0
