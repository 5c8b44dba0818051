// What a check can earn, from worst to best.
pub type Grade = failing | unknown | marginal | safe
