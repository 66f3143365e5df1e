# offcut

Works out the most valuable way to saw any rectangular offcut into stock parts.
