// Assembles late, repeated and out-of-order toll gantry reads into trips, and amends a final trip
// when a very late read changes it. Start with Assembler.
//
// This is all that another project sees. The code is in src/gantry/.
pub module

import ./src/gantry/assembler
import ./src/gantry/names
import ./src/gantry/repeats
import ./src/gantry/roads
import ./src/gantry/state
import ./src/gantry/timeline
import ./src/gantry/trips

// The operator's table.
pub type Name = names.Name
pub type Link = roads.Link
pub type Roads = roads.Roads
pub type BadLink = roads.BadLink
pub type LinkProblem = roads.LinkProblem

// Taking in reads.
pub type Assembler = assembler.Assembler
pub type LatenessLimit = assembler.LatenessLimit
pub type RepeatWindow = repeats.RepeatWindow
pub type Cutoff = assembler.Cutoff
pub type Read = assembler.Read
pub type OutOfTurn = assembler.OutOfTurn

// Why a saved state isn't resumed.
pub type DamagedState = state.DamagedState
pub type OtherSettings = state.OtherSettings
pub type Setting = state.Setting

// What's issued.
pub type Notice = assembler.Notice
pub type Change = assembler.Change
pub type Revision = timeline.Revision
pub type Trip = trips.Trip
pub type Passage = roads.Passage
