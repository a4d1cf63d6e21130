name;year;age;requests
Silva, Ana;1;18;
Chen Wei;3;22;step-free access, quiet room
"Okafor; Ben";1;17;"quiet room; step-free access"
