// A file system in which every save becomes a numbered version.

pub module

import ./disk/device
import ./disk/simulated

pub const block_size = device.block_size
pub trait Device = device.Device
pub type DeviceFault = device.DeviceFault
pub type SimulatedDisk = simulated.SimulatedDisk
