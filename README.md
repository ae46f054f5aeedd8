# Quay Space and Cranes

An HTTP service that books ships along a continuous quay, and assigns their cranes hour by hour.
