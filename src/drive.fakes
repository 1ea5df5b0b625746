// Lets a test fail, damage or cut the power to the disk behind a drive.
pub fn disk_of<D: Device>(edit drive: Drive<D>) -> edit D { drive.device }
