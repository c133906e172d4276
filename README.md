# Traverse Fuel Allowance

An HTTP service that gives an Antarctic tractor convoy its daily spare fuel, after setting aside enough to reach safety from every point ahead.
