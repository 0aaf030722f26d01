# heapsynth

Condenses a private allocation trace into a small model, and generates new traces from that model.
