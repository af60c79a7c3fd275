// Files a late endorsement beneath the later ones on an insurance policy, and reprices each stretch
// of coverage. Start from `Ledger.new` and `Ledger.endorse`, and settle conflicts with
// `Ledger.withdraw`, `Ledger.replace` and `Ledger.accept`.
pub module

import ./src/conflicts
import ./src/decision
import ./src/ledger
import ./src/period
import ./src/policy
import ./src/rating
import ./src/report
import ./src/timeline

// What the insurer supplies.
pub type Tables = rating.Tables
pub type CoverageTable = rating.CoverageTable
pub type Policy = ledger.Policy
pub type Period = period.Period
pub type Vehicle = policy.Vehicle
pub type Driver = policy.Driver
pub type Coverage = policy.Coverage
pub type Endorsement = ledger.Endorsement
pub type Change = policy.Change
pub type NewClass = policy.NewClass
pub type Assignment = policy.Assignment

// Amounts.
pub type Money = rating.Money
pub type Rate = rating.Rate
pub type Factor = rating.Factor
pub type FourPlaces = rating.FourPlaces

// The ledger, and why it may refuse a policy or an endorsement.
pub type Ledger = ledger.Ledger
pub type Entry = ledger.Entry
pub type Refusal = ledger.Refusal
pub type Unrated = rating.Unrated

// The coverage timeline and the premium adjustments.
pub type Timeline = timeline.Timeline
pub type Stretch = timeline.Stretch
pub type Version = policy.Version
pub type Adjustment = ledger.Adjustment
pub type Repricing = timeline.Repricing

// The conflicts for an underwriter.
pub type Conflict = conflicts.Conflict
pub type Reason = conflicts.Reason
pub type Clash = policy.Clash
pub type Item = policy.Item
pub type ReusedId = conflicts.ReusedId
pub type Overwrite = conflicts.Overwrite
pub type Field = policy.Field

// What the underwriter has decided.
pub type Decision = decision.Decision
pub type Action = decision.Action

// All of that in one value, which can be written as JSON.
pub type Report = report.Report
pub type ListedStretch = report.ListedStretch
