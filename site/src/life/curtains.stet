// How far across the stage a toy or a mark may go. Each has a lowest place of its own.
pub const left = -270
pub const right = 290
pub const top = -490
