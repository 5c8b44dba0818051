# Seepage Under the Dam

A full-screen terminal program that shows the water creeping under a dam.
