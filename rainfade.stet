// Works out how much microwave links faded during a storm, from a folder of rain maps.
