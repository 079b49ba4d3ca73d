# Simulated Air Damper Network

A BACnet/IP server that simulates ventilation dampers, for testing control sequences.
