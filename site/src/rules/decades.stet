// How far something is diluted, in tenfold steps. It needn't be whole, so 0.301… is twofold. It
// isn't a float, so that recipes that want the same fold share a tube.
pub type Decades = Decimal(12)

pub const decade: Decades = 1

pub fn fold_of(decades: Decades) -> F64 { 10.0.pow(F64(decades.units) / F64(decade.units)) }

pub fn decades_of(fold: F64) -> Decades {
  Decades.from_float(fold.log10(), :half_even) else panic("a fold is out of range")
}

// The dilution of neat solvent that has this share of it, to five figures. A tie is nudged up, so
// that a float's last digit can't make two tubes of one.
pub fn decades_for_share(share: F64) -> Decades {
  scale = 10.0.pow(4.0 - share.log10().floor())
  decades_of(scale / (share * scale + 0.001).round())
}

expect decades_for_share(1.0) == 0 and decades_for_share(0.0099999999) == 2
expect decades_for_share(0.00390625 - 1e-17) == decades_for_share(0.00390625 + 1e-17)
