// Spreads demands over links that slow down with use. It finds the selfish equilibrium, where
// everyone takes a quickest route, and the planned arrangement with the least total delay.

pub module

import ./src/curves
import ./src/networks
import ./src/problems

pub type Curve = curves.Curve
pub type Goal = curves.Goal
pub type Demand = networks.Demand
pub type Link = networks.Link
pub type Network = networks.Network
pub type Problem = problems.Problem
