// Bump arenas whose lifetimes can be joined, so that messages can adopt each other's parts.

pub module
