// Reassigns items that people already hold, such as offices, lockers or shifts, by top trading
// cycles. There may be vacant items and newcomers too.

pub module

import ./market as markets

pub type Market = markets.Market
pub type Person = markets.Person
pub type Problem = markets.Problem
