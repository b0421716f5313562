import ./faults

fn main() {}
