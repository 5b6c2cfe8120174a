{¦$ϋ„6F2eήχώΔε―a»±«®€@.T