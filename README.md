# rectifier

A Stet package that settles a pipeline's monthly cathodic protection record from rectifier logs and remote monitor files.
