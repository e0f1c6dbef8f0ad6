// What the server and the page both say while the lab has any practice sample.
pub const reporting_is_closed = "No sample can be reported or imported while the lab has invented ones. The lab head has to remove the practice set first."
