// A swap chain and frame pacer, which starts each frame as late as seems safe.

pub module
