// Re-sorts records from one multi-field order to another, reusing the groups and runs that the old
// order left behind.

pub module

import ./src/code
import ./src/explanation as explanations
import ./src/join
import ./src/order as orders
import ./src/plan as plans
import ./src/record
import ./src/resort
import ./src/sorted as archives
import ./src/withdrawal

pub trait Record = record.Record
pub type Value = record.Value

pub type Direction = orders.Direction
pub type SortKey<F: Key + Copy> = orders.SortKey<F>
pub type Order<F: Key + Copy> = orders.Order<F>

pub type Code = code.Code
pub type OutOfOrder = code.OutOfOrder
pub type Plan<F: Key + Copy> = plans.Plan<F>
pub type Work = explanations.Work
pub type Explanation<F: Key + Copy> = explanations.Explanation<F>
pub type Reordering<F: Key + Copy> = resort.Reordering<F>

pub type JoinWork = explanations.JoinWork
pub type JoinExplanation<F: Key + Copy> = explanations.JoinExplanation<F>
pub type Joining<F: Key + Copy> = join.Joining<F>
pub type Joined<F: Key + Copy> = join.Joined<F>

pub type BadPosition = withdrawal.BadPosition

pub type Sorted<R: Record> = archives.Sorted<R>
