# Unequal Delays, False Alarms

A test relay that carries two simulated substations' current samples around a fiber ring, and shows when unequal delays make a healthy line look faulty.
