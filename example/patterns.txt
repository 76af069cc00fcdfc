# Log lengths in cm, from the stump up. Dots repeat the last length.
300 ...
400 ...
400 300 ...
400 400 300 ...
400 400 400 300 ...
400 400 400 400 200 ...
600 300 ...
600 400 ...
600 400 300 ...
600 400 400 300 ...
600 600 300 ...
