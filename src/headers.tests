// The first line of each of a mine's files, for the tests that write them.
pub const categories = "category,parent,rank,role\n"
pub const trucks = "truck\n"
pub const shifts = "shift,start,end\n"
pub const records = "truck,start,end,category\n"  // dispatch.csv, workshop.csv and blasts.csv
pub const contract = "truck,start,end,target,service_hours\n"
