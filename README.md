# Fence Variance Application
A village counter form that checks a proposed fence against the lot's zones.
