// A file system whose writes are all atomic.

pub module

import ./src/device
import ./src/memory_disk

pub trait Device = device.Device
pub type DeviceError = device.DeviceError
pub type MemoryDisk = memory_disk.MemoryDisk

pub const sector_size = device.sector_size
