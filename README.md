# badheap
A heap that works around failing bytes, gives flawed stretches to data that can tolerate them, and tests free space for new faults.
