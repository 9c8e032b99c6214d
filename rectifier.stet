// Settles a pipeline's monthly cathodic protection record from rectifier logs and the coupon
// readings that remote monitors upload.

pub module
