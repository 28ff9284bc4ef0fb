// Values and helpers that several modules' tests share.
import ./mass { Substance }
import ./units { Amount }

pub fn amount(text: Str) -> Amount { Amount.read(text) else panic("not an amount") }

pub const lipf6 = Substance { name: "LiPF6", molar_mass: 151.905 }
pub const ec = Substance { name: "EC", density: 1.32, molar_mass: 88.06 }
pub const emc = Substance { name: "EMC", density: 1.006, molar_mass: 104.1 }
pub const vc = Substance { name: "VC", density: 1.355 }
