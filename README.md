# Noise complaint incident clusterer

A line server that groups a city's noise complaints into incidents. SPEC.md says what it's to do.
