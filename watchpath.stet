// Turns a debugger's requests to watch named fields into a few aligned address watches, and moves
// them whenever a pointer along the path changes.
//
// Describe the program in a Symbols, let your machine meet the trait Machine, and ask a Watcher to
// `watch` some paths. After each write that traps, and after every write while the watcher
// `needs_stepping`, call `after_write`, and show what it reports.

pub module

import ./src/cover
import ./src/machine
import ./src/memory
import ./src/messages
import ./src/path
import ./src/route
import ./src/simulator
import ./src/spans
import ./src/symbols
import ./src/types
import ./src/value
import ./src/watcher

// The program that's being debugged.
pub type Architecture = types.Architecture
pub type ByteOrder = types.ByteOrder
pub type Type = types.Type
pub type IntegerSize = types.IntegerSize
pub type Bits = types.Bits
pub type BitOffset = types.BitOffset
pub type BitWidth = types.BitWidth
pub type Field = symbols.Field
pub type Symbols = symbols.Symbols
pub type SymbolError = symbols.SymbolError

// The machine that it runs on.
pub trait Machine = machine.Machine
pub type Limits = cover.Limits
pub type Watch = cover.Watch
pub type WatchSize = cover.WatchSize
pub type Simulator = simulator.Simulator
pub type Unmapped = simulator.Unmapped

// Watching it.
pub type Watcher = watcher.Watcher
pub type PathId = messages.PathId
pub type BadPath = path.BadPath
pub type NoRoom = messages.NoRoom
pub type TooLarge = messages.TooLarge
pub type TooMany = messages.TooMany
pub type UnknownPath = messages.UnknownPath
pub type Report = messages.Report
pub type Change = messages.Change
pub type Suspension = messages.Suspension
pub type Notice = messages.Notice
pub type Value = value.Value
pub type Missing = route.Missing

// No call takes or returns these. They're exported because public terms of the claims name them:
// `Watcher.has_caught_up` compares two Memory values, and `Memory.agrees_on` takes Spans.
pub type Memory = memory.Memory
pub type Span = spans.Span
